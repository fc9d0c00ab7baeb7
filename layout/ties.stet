// Chooses among equally important points, when the slots run out partway through them. Wide labels
// and tall ones may each leave plenty of slots, and yet leave few together.
import ./figure { Figure, Point }
import ./slots { SlotSize }

// A slot size, and how many labels it has room for.
pub data Choice { size: SlotSize, label_count: Int }

// Returns the size that labels the most points, if `taken` more important ones need at least the
// size `least`. Of sizes that do as well, it's the lowest, and then the narrowest.
pub fn best_choice(figure: Figure, taken: Int, least: SlotSize, tied: [Point]) -> Choice {
  needs = tied.map(point => least.grown_for(point)).sorted_by(size => size.height)
  var best = Choice { size: least, label_count: taken }

  // As the height grows, this keeps the narrowest labels that there are slots for. Taller slots are
  // never more, so a label that's dropped can't come back.
  var widths = Heap<Int>()
  for at, need in needs {
    widths.push(need.width, is_wider)
    if at + 1 < needs.size and needs[at + 1].height == need.height { continue }

    while widths.peek() is some(width) {
      choice = Choice { size: SlotSize { ..need, width }, label_count: taken + widths.size }
      if slots.count(figure, choice.size) >= choice.label_count {
        if choice.label_count > best.label_count { best = choice }
        break
      }

      widths.pop(is_wider)
    }
  }

  best
}

fn is_wider(a: Int, b: Int) -> Bool { a > b }
