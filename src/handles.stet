// Members' handles, and the names that are shown for them.
//
// Captures and rulings are saved under their member's *handle*, which never changes. A handle is
// usually the name that its member first had, so a reply has to show `State.name_of` it, and never
// the handle itself. A reply that was stored for a repeat may have old names too, which writes.stet
// deals with.
part of state

// Earlier builds saved no bylines, so a handle that has none is still its member's name.
pub fn State.name_of(self, handle: Str) -> Text { @bylines.get(handle)?.name else handle }

// Returns whether the capture's uploader, or anyone who has ruled on it, has ever changed their
// name.
pub fn State.has_renamed_member(self, capture: Capture) -> Bool {
  @was_renamed(capture.sighting.handle)
    or capture.rulings.any(ruling => @was_renamed(ruling.handle))
}

fn State.was_renamed(self, handle: Str) -> Bool { @bylines.get(handle)?.was_renamed else false }

pub spec fn State.is_handle_of(self, handle: Str, member_id: Str) -> Bool {
  @bylines.row(handle) is some(byline) and byline.member_id == member_id
}

// Returns the member's handle, and sees that it's shown as `name`.
pub fn State.sign(edit self, member_id: Str, name: Str) -> Text {
  claim @is_handle_of(result, member_id), @name_of(result) == name
  claim every handle: Text {
    if (old self).is_handle_of(handle, member_id) { handle == result }
  }

  claim (old self).is_handle_of(result, member_id) or (old @bylines).row(result) is none
  claim @bylines.differs_only_at(old @bylines, result)

  byline = Byline { member_id, name }
  if @bylines.find(it => it.member, member_id) is some((handle, earlier)) {
    if earlier.name != name { @bylines.put(handle, Byline { ..byline, was_renamed: true }) }
    return handle
  }

  // If the name is the handle of someone who had it before, this member needs another. That has to
  // be one that can't be a name, or a stranger could take it first, and so block all of this
  // member's uploads. The library refuses a name that has a slash and no @, and an id has no @.
  handle: Text = if @bylines.has(name) { "/{member_id}" } else { name }
  @bylines.insert(handle, byline)
  handle
}

pub fn State.rename(edit self, member_id: Str, old_name: Str, name: Str) {
  claim every handle: Text {
    if (old self).is_handle_of(handle, member_id) { @name_of(handle) == name }
  }

  // The harm: the old name stays on what an earlier build saved, or someone else's name changes.
  claim if (old @bylines).row(old_name) is none
      and every handle: Text { not (old self).is_handle_of(handle, member_id) } {
    @name_of(old_name) == name
  }

  claim every handle: Text {
    @is_handle_of(handle, member_id) or @name_of(handle) == (old self).name_of(handle)
  }

  claim identical(@captures, old @captures), identical(@files, old @files)

  // A member with no byline yet may still have captures and rulings under the old name.
  _ = @sign(member_id, old_name)
  _ = @sign(member_id, name)
}
