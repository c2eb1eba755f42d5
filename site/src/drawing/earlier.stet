// The drawings that others have replaced, each as its link.
import ./diagram { Diagram }
import ./examples { Example }
import ./link

pub const most_drawings = 10

const example_links: List<Text> = Example.all.map(example => link.write(example.diagram()))

// The newest comes first.
pub type Earlier { pub readonly links: List<Text> }
  claim @links.size <= 10
  // None is there twice.
  claim every later in 0..@links.size {
    every sooner in 0..later { @links[sooner] != @links[later] }
  }

// There's a link on each line, so damage to one leaves the others.
pub fn Earlier.new(text: Str) -> Earlier {
  var earlier = Earlier { links: [] }
  for line in text.lines().reversed() { earlier.keep(line) }
  earlier
}

pub fn Earlier.text(self) -> Text { @links.join("\n") }

pub fn Earlier.drawings(self) -> List<Diagram> { @links.filter_map(text => link.parse(text)) }

pub fn Earlier.keep(edit self, replaced: Str) {
  claim @links.size > 0 and @links[0] == replaced

  // No drawing is lost, except the oldest of ten when an eleventh comes.
  claim every i, other in old @links {
    @links.has(other) or (i == 9 and not (old @links).has(replaced))
  }

  if @links.find(replaced) is some(index) { @links.remove(index) }
  @links.truncate(most_drawings - 1)
  @links.insert(0, replaced)
}

// The link to keep when `next` is saved in place of `saved`. If `next` came by editing a drawing,
// `edited` is the link that it had before.
pub fn to_keep(saved: Str, next: Str, edited: Text?) -> Text? {
  // This spares each step of an edit the work of reading the link.
  if saved == next or edited == saved { return none }

  // An older build spelled its links another way.
  replaced = link.write(try link.parse(saved))
  if replaced == next or edited == replaced or example_links.has(replaced) { return none }
  replaced
}
