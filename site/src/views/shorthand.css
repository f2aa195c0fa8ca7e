.shorthand { color: #d5d8ee; font: .84rem/1.4rem var(--font-code); overflow-wrap: anywhere; white-space: pre-wrap }
.as-time { color: #9aa0cf }
.as-tag { color: #fff; font-weight: 700 }
.as-event { color: #8fc2ff }
.as-pause { color: #f7c66b }
.as-fix { color: #7fe0ac }
.as-terms { color: #dcaaff }
.as-doubtful { text-decoration: underline wavy #f7c66b; text-underline-offset: .2em }
