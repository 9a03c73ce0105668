#verdict { outline: none; scroll-margin-top: 12rem }
.verdict p { margin-block: 0.25rem 0 }
