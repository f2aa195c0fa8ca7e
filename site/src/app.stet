import ./views/sheet { Sheet }

view Page() {
  <main><Sheet/></main>
}
