// What stays true while move_on counts a group's cycles.

part of groups

// Whether the search has done nothing since the counting began but give the cycles that were
// counted, in a wait for each of those that it must count.
spec fn Groups.is_counting(self, counting: Counting) -> Bool {
  Counting { exact_up_to, steps_before, count, copying, earlier, counted } = counting
  @has_same_task(earlier)
    and earlier.is_mid_group
    and @searched_size() == earlier.searched_size()
    and steps_before == earlier.steps_taken()
    and count == counted.cycles.size
    and count <= copying <= count * (1 + Size.max_items())
    and (if @is_mid_group {
      @done() == earlier.done() and (count == 0 or @done() < @count())
    })
    and if earlier.is_valid() {
      @has_counted(earlier, counted)
        and if @is_mid_group {
          count > exact_up_to or @steps_taken() - steps_before <= count * earlier.wait_in_group()
        } else {
          @has_moved_on_from(earlier)
        }
    }
}

// Whether the cycles that it has returned since then are just these, all from the same group.
spec fn Groups.has_counted(self, earlier: Groups, counted: Tally) -> Bool {
  @is_valid()
    and counted.is_among(cycle => earlier.has_left_in_group(cycle))
    and every cycle: List<Size> {
      @has_left(cycle) == (earlier.has_left(cycle) and not counted.cycles.has(cycle))
    }
}

// It looks for a cycle only while it's within one limit or the other, so it overruns by one wait.
spec fn Counting.most_steps(self, max_work: Int) -> Int {
  wait = @earlier.wait_in_group()
  @steps_before + max(max_work, @exact_up_to * wait) + wait
}
