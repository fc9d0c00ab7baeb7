// How far the points have got with their turns. Each way of admitting points takes one `Progress`
// to the next.
import ./figure { Figure }
import ./placement
import ./results { Label }
import ./room
import ./rules

// The first `turns` of the ranked points have had theirs. Those that were `admitted` have the
// `labels`, in the same order, and the others are crowded.
pub data Progress { turns: Size = 0, admitted: List<Int> = [], labels: List<Label> = [] }

// The labels keep the rules, and each point that was passed over had a cause.
pub spec fn Progress.is_sound(self, figure: Figure, ranked: [Int]) -> Bool {
  @turns <= ranked.size
    and @admitted.all_distinct(index => index)
    and (every index in @admitted {
      0 <= index < figure.points.size and ranked[..@turns].has(index)
    })
    and placement.keep_rules(figure, @admitted.map(index => figure.points[index]), @labels)
    and every turn in 0..@turns {
      @admitted.has(ranked[turn]) or may_be_crowded(figure, @admitted, ranked[turn])
    }
}

// Every point has had its turn, or the slots have run out for the next.
pub spec fn Progress.is_final(self, figure: Figure, ranked: [Int]) -> Bool {
  @turns >= ranked.size or room.is_full_for(figure, @admitted, ranked[@turns])
}

// The leaders are right-angled, and an admitted point shares an x or a y with this one, or with
// another that's admitted. Neither of the two is less important than this one.
pub spec fn may_be_crowded(figure: Figure, admitted: [Int], index: Int) -> Bool {
  opaque
  figure.options.leaders is :right_angled and any b in admitted {
    rules.are_aligned_rivals(figure.points, index, index, b)
      or any a in admitted { rules.are_aligned_rivals(figure.points, index, a, b) }
  }
}
