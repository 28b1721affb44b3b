// Why no clip runs backward, and why clips that are laid end to end last as long as the comp.
part of edit_list

// Within a clip, each phrase ends where the next one starts.
proof fn a_clip_lasts_as_long_as_its_phrases(
  song: Song,
  path: [Size],
  source: Size,
  first: Size,
  end: Size,
) {
  require first < end <= path.size
  require every at in first + 1..end { not rules.is_placed_afresh(song, at, source) }
  require every at in first..end {
    path[at] == source
      and rules.contains(song, at, source)
      and rules.start_time(song, at, source) < rules.end_time(song, at, source)
  }

  decreases end

  claim rules.comp_time(song, path, end) - rules.comp_time(song, path, first)
    == rules.end_time(song, end - 1, source) - rules.start_time(song, first, source)
  claim rules.start_time(song, first, source) < rules.end_time(song, end - 1, source)

  if first + 1 < end {
    a_clip_lasts_as_long_as_its_phrases(song, path, source, first, end - 1)
  }
}
