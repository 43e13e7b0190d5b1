part of grouping

proof fn needs_one_group(chars: [Char], start: Int, end: Int) {
  require start < end and is_unbroken(chars, start, end)
  claim fewest_groups(chars, end) <= fewest_groups(chars, start) + 1

  if end > start + 1 { needs_one_group(chars, start, end - 1) }
}
