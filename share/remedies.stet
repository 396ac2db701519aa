pub type Remedy = redo | replacement | refund | discount | explanation | thanks

// Whether a new answer that offers this is a promise, and so needs a due day.
pub table is_promise(remedy: Remedy) -> Bool {
  :redo or :replacement or :refund or :discount => true
  :explanation or :thanks                       => false
}
