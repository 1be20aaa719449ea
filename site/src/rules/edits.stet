// Another tab may change a site while a form is open, so a form saves only what was changed in it.
// `opened` is what the form began with, `entered` is what it has now, and `saved` is what's stored.

pub fn value<T: Equal + Copy>(opened: T, entered: T, saved: T) -> T {
  if entered == opened { saved } else { entered }
}

pub fn records(opened: [Text], entered: [Text], saved: [Text]) -> List<Text> {
  // A record is only lost if one of the two tabs took it out, and then it stays out.
  claim every record: Text {
    result.has(record)
      == if opened.has(record) {
        entered.has(record) and saved.has(record)
      } else {
        entered.has(record) or saved.has(record)
      }
  }

  entered.filter(record => saved.has(record) or not opened.has(record))
    + saved.filter(record => not opened.has(record) and not entered.has(record))
}
