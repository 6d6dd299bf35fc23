view Page() {
  <main><h1>"The Tablecloth Trick"</h1></main>
}
