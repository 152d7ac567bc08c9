// The steps to what `set_all_seen` claims: to watch more is never to lose a disproof.
part of seen

import ../chapters { is_told_first }

pub proof fn watching_more(before: State, after: State, user_id: Text) {
  require every id: Text {
    identical(saved_chapter(before, id), saved_chapter(after, id))
  }

  claim if keeps_every_check(before, after, user_id) {
    every id: Text {
      if has_seen_overturned(before, user_id, id) { has_seen_overturned(after, user_id, id) }
    }
  }

  if not keeps_every_check(before, after, user_id) { return }
  fewer = saved_checklist(before, user_id).seen.keys().map(id => saved_chapter(before, id))
  more = saved_checklist(after, user_id).seen.keys().map(id => saved_chapter(after, id))
  prove every it in fewer {
    any other in more { identical(it, other) }
  }

  prove every belief: SavedFact {
    every twist: SavedFact {
      if is_told_first(fewer, belief, twist) { is_told_first(more, belief, twist) }
    }
  }
}

spec fn keeps_every_check(before: State, after: State, user_id: Text) -> Bool {
  every id: Text {
    if has_checked_off(before, user_id, id) { has_checked_off(after, user_id, id) }
  }
}
