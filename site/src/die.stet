// Where the page's throws come from. It's a port so that a test can load the die and count the
// throws. The page itself always has the fair one, which app.stet provides.
pub port Die {
  throw(faces: Int) -> Int
    guarded claim 0 <= result < faces or faces <= 0
}
