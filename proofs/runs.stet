// Why the runs of slots that `block_starts` marks out are a page's blocks.

part of slots

// The run that begins at a slot has one of the `wanted` slots.
spec fn run_touches<n>(starts: u64, slot: Slot, wanted: u64) -> Bool {
  opaque

  (wanted >> slot) & first_node<n>(run_levels<n>(starts, slot)) != 0
}

// The first slot of the block that has a slot. A split slot is by itself.
internal spec fn first_of_block<n>(breaks: u64, split: u64, slot: Slot) -> Slot {
  opaque

  first_of_node<n>(slot, clean_levels<n>(breaks, split, slot))
}

spec fn first_of_node<n>(slot: Slot, levels: Int) -> Slot {
  require 0 <= levels <= page_levels<n>()

  slot & -(1 << (n * levels))
}

// The page is more than one block.
internal spec fn is_divided<n>(breaks: u64, split: u64) -> Bool {
  n <= 3 and not is_clean<n>(breaks, split, 0, page_levels<n>())
}

proof fn runs_touch_all_slots<n>(starts: u64, slot: Slot) {
  require n <= 3

  claim run_touches<n>(starts, slot, all_slots)

  levels = run_levels<n>(starts, slot)
  prove (all_slots >> slot) & first_node<n>(levels) != 0 by { cases levels }
  unfold run_touches<n>(starts, slot, all_slots)
}

// The slot is the first of a child of a node that isn't clean.
spec fn starts_child<n>(breaks: u64, split: u64, slot: Slot, level: Int) -> Bool {
  opaque

  require 1 <= level <= page_levels<n>()

  first_of_node<n>(slot, level - 1) == slot and not is_clean<n>(breaks, split, slot, level)
}

spec fn is_start<n>(breaks: u64, split: u64, slot: Slot) -> Bool {
  slot == 0 or any level in 1..page_levels<n>() + 1 { starts_child<n>(breaks, split, slot, level) }
}

// The level is a size here, so that the masks are constants, which a proof by bits can multiply by.
proof fn carries_find_children_at<n, level>(marked: u64, slot: Slot) {
  claim if level <= page_levels<n>() {
    has_slot(spread_to_children<n>(marked, level), slot)
      == (first_of_node<n>(slot, level - 1) == slot
        and (marked >> first_of_node<n>(slot, level)) & first_node<n>(level) != 0)
  } by bits
}

spec fn spread_to_children<n>(marked: u64, level: Int) -> u64 {
  require 1 <= level <= page_levels<n>()

  last = (1 << (n * level)) - 1
  lasts = node_starts<n>(level) << last
  divided = ((((marked & ~lasts) +% ~lasts) | marked) & lasts) >> last
  divided *% (node_starts<n>(level - 1) & first_node<n>(level))
}

proof fn carries_find_children<n>(breaks: u64, split: u64, level: Int) {
  require 1 <= level <= page_levels<n>()

  spec marked = (breaks & ~node_starts<n>(level)) | split

  claim every slot in 0..64 {
    has_slot(spread_to_children<n>(marked, level), slot)
      == starts_child<n>(breaks, split, slot, level)
  } by {
    carries_find_children_at<n, 1>(marked, slot)
    carries_find_children_at<n, 2>(marked, slot)
    carries_find_children_at<n, 3>(marked, slot)
    carries_find_children_at<n, 4>(marked, slot)
    carries_find_children_at<n, 5>(marked, slot)
    carries_find_children_at<n, 6>(marked, slot)
    mask_finds_clean_node<n>(breaks, split, slot, level)
    unfold starts_child<n>(breaks, split, slot, level)
    cases level
  }
}

proof fn starts_begin_blocks<n>(breaks: u64, split: u64, slot: Slot) {
  require is_divided<n>(breaks, split)

  claim is_start<n>(breaks, split, slot) == (first_of_block<n>(breaks, split, slot) == slot)

  levels = clean_levels<n>(breaks, split, slot)
  masks_find_clean_nodes<n>(breaks, split, slot)
  prove every level in 1..page_levels<n>() + 1 {
    starts_child<n>(breaks, split, slot, level)
      == (first_of_node<n>(slot, level - 1) == slot and level > levels)
  } by {
    mask_finds_clean_node<n>(breaks, split, slot, level)
    mask_finds_clean_node<n>(breaks, split, 0, level)
    unfold starts_child<n>(breaks, split, slot, level)
  }

  unfold first_of_block<n>(breaks, split, slot)
  cases levels
}

// A run ends where the next one starts.
proof fn runs_fill_nodes<n>(starts: u64, slot: Slot, levels: Int) {
  require 0 <= levels < page_levels<n>(), first_of_node<n>(slot, levels) == slot

  spec end = slot + (1 << (n * levels))

  require every other in 0..64 {
    if slot < other <= end { has_slot(starts, other) == (other == end) }
  }

  claim run_levels<n>(starts, slot) == levels by bits
}

proof fn blocks_follow_each_other<n>(breaks: u64, split: u64, slot: Slot, other: Slot) {
  spec levels = clean_levels<n>(breaks, split, slot)
  spec end = slot + (1 << (n * levels))

  require first_of_block<n>(breaks, split, slot) == slot, slot < other <= end

  claim (first_of_block<n>(breaks, split, other) == other) == (other == end)

  unfold first_of_block<n>(breaks, split, slot)
  prove share_node<n>(other, slot, levels) == (other < end)
      and share_node<n>(other - 1, slot, levels) by {
    cases levels
  }

  blocks_go_by_first_slots<n>(breaks, split, slot, other)
  blocks_go_by_first_slots<n>(breaks, split, slot, other - 1)
  blocks_go_by_first_slots<n>(breaks, split, other, other - 1)
  other_levels = clean_levels<n>(breaks, split, other)
  unfold first_of_block<n>(breaks, split, other)
  prove first_of_node<n>(other, other_levels) == other
      or share_node<n>(other - 1, other, other_levels) by {
    cases other_levels
  }
}

proof fn runs_are_blocks<n>(breaks: u64, split: u64, slot: Slot) {
  require is_divided<n>(breaks, split)

  spec starts = block_starts<n>(breaks, split)

  claim has_slot(starts, slot) == (first_of_block<n>(breaks, split, slot) == slot)
  claim not has_slot(starts, slot)
    or run_levels<n>(starts, slot) == clean_levels<n>(breaks, split, slot)

  prove every other in 0..64 {
    has_slot(starts, other) == (first_of_block<n>(breaks, split, other) == other)
  } by {
    starts_begin_blocks<n>(breaks, split, other)
  }

  if has_slot(starts, slot) {
    levels = clean_levels<n>(breaks, split, slot)
    end = slot + (1 << (n * levels))
    prove every other in 0..64 {
      if slot < other <= end { has_slot(starts, other) == (other == end) }
    } by {
      blocks_follow_each_other<n>(breaks, split, slot, other)
    }

    unfold first_of_block<n>(breaks, split, slot)
    runs_fill_nodes<n>(starts, slot, levels)
  }
}

// Two slots are in one block just when their blocks begin at the same slot.
internal proof fn blocks_go_by_first_slots<n>(breaks: u64, split: u64, slot: Slot, other: Slot) {
  spec first = first_of_block<n>(breaks, split, slot)
  spec levels = clean_levels<n>(breaks, split, slot)

  claim share_node<n>(other, slot, levels) == (first_of_block<n>(breaks, split, other) == first)
  claim share_node<n>(first, slot, levels)
  claim if share_node<n>(other, slot, levels) { clean_levels<n>(breaks, split, other) == levels }

  other_levels = clean_levels<n>(breaks, split, other)
  unfold first_of_block<n>(breaks, split, slot)
  unfold first_of_block<n>(breaks, split, other)
  nodes_go_by_first_slots<n>(slot, other, levels)
  nodes_go_by_first_slots<n>(other, slot, other_levels)
  clean_nodes_are_shared<n>(breaks, split, slot, first)
  clean_nodes_are_shared<n>(breaks, split, other, first_of_node<n>(other, other_levels))
  if share_node<n>(other, slot, levels) { clean_nodes_are_shared<n>(breaks, split, slot, other) }
}

proof fn nodes_go_by_first_slots<n>(slot: Slot, other: Slot, levels: Int) {
  require 0 <= levels <= page_levels<n>()

  spec first = first_of_node<n>(slot, levels)

  claim share_node<n>(first, slot, levels) by bits
  claim share_node<n>(other, slot, levels) == (first_of_node<n>(other, levels) == first) by bits
}

proof fn masks_find_wanted_slots<n>(wanted: u64, slot: Slot, levels: Int) {
  require 0 <= levels <= page_levels<n>(), first_of_node<n>(slot, levels) == slot

  claim ((wanted >> slot) & first_node<n>(levels) == 0) == every other in 0..64 {
    not (share_node<n>(other, slot, levels) and has_slot(wanted, other))
  } by bits
}

// `firsts` has the first slot of each block that has a `wanted` slot, and no others.
internal spec fn are_firsts<n>(firsts: u64, breaks: u64, split: u64, wanted: u64) -> Bool {
  every slot in 0..64 {
    has_slot(firsts, slot)
      == (has_slot(block_starts<n>(breaks, split), slot)
        and run_touches<n>(block_starts<n>(breaks, split), slot, wanted))
  }
}

internal proof fn firsts_begin_wanted_blocks<n>(
  firsts: u64,
  breaks: u64,
  split: u64,
  wanted: u64,
  slot: Slot,
) {
  require is_divided<n>(breaks, split), are_firsts<n>(firsts, breaks, split, wanted)

  spec levels = clean_levels<n>(breaks, split, slot)

  claim has_slot(firsts, slot)
    == (first_of_block<n>(breaks, split, slot) == slot and any other in 0..64 {
      share_node<n>(other, slot, levels) and has_slot(wanted, other)
    })

  claim not has_slot(firsts, slot) or run_levels<n>(block_starts<n>(breaks, split), slot) == levels

  runs_are_blocks<n>(breaks, split, slot)
  if has_slot(block_starts<n>(breaks, split), slot) {
    unfold first_of_block<n>(breaks, split, slot)
    unfold run_touches<n>(block_starts<n>(breaks, split), slot, wanted)
    masks_find_wanted_slots<n>(wanted, slot, levels)
  }
}

internal proof fn wanted_blocks_have_firsts<n>(
  firsts: u64,
  breaks: u64,
  split: u64,
  wanted: u64,
  slot: Slot,
) {
  require is_divided<n>(breaks, split), are_firsts<n>(firsts, breaks, split, wanted)
  require has_slot(wanted, slot)

  spec first = first_of_block<n>(breaks, split, slot)

  claim has_slot(firsts, first)

  blocks_go_by_first_slots<n>(breaks, split, slot, first)
  blocks_go_by_first_slots<n>(breaks, split, first, slot)
  firsts_begin_wanted_blocks<n>(firsts, breaks, split, wanted, first)
}

internal proof fn split_firsts_are_wanted<n>(
  firsts: u64,
  breaks: u64,
  split: u64,
  wanted: u64,
  slot: Slot,
) {
  require n <= 3, are_firsts<n>(firsts, breaks, split, wanted)
  require has_slot(firsts, slot), has_slot(split, slot)

  claim has_slot(wanted, slot)
  claim clean_levels<n>(breaks, split, slot) == 0 and first_of_block<n>(breaks, split, slot) == slot

  unfold is_clean<n>(breaks, split, 0, page_levels<n>())
  unfold is_clean<n>(breaks, split, slot, clean_levels<n>(breaks, split, slot))
  firsts_begin_wanted_blocks<n>(firsts, breaks, split, wanted, slot)
}
