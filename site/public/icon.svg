<svg xmlns="http://www.w3.org/2000/svg" viewBox="0 0 32 32"><rect width="32" height="32" rx="7" fill="#171a33"/><path d="M15 6a10 10 0 1 0 11 12A8.500 8.500 0 0 1 15 6z" fill="#f7c66b"/></svg>
