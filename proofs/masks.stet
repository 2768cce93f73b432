// What a mask's bits say about its slots.

part of slots

internal proof fn masks_begin_at_lowest(mask: u64) {
  claim (mask == 0) == (mask.trailing_zeros() == 64)
  claim mask == 0 or has_slot(mask, mask.trailing_zeros())
  claim every slot in 0..mask.trailing_zeros() { not has_slot(mask, slot) }
}

internal proof fn same_slots_make_same_mask(a: u64, b: u64) {
  require every slot in 0..64 { has_slot(a, slot) == has_slot(b, slot) }

  claim a == b
}
