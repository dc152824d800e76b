import ./views/board { Board }

view Page() {
  <main><Board/></main>
}
