// Typing a level's name. Each letter is saved at once, but all that was typed is one edit.
import ../rules/layout { Name }
import ../rules/made { Made }
import ./draft
import ./history

// What's in the name's field while it's being typed, which may not be a name yet.
pub data Typing { text: Text, before: Name }

pub var typing: Typing? = none

pub live has_renamed = @typing is some(typing) and typing.before != draft.made?.name

pub fn type_name(text: Text) {
  level = draft.made else return
  before = @typing?.before else level.name
  draft.accept_other_tabs()
  draft.save(Made { ..level, name: Name.of(text.trim()) else before })
  @typing = Typing { text, before }
}

pub fn finish() {
  before = @typing.take()?.before else return
  (some(id), some(level)) = (draft.id, draft.made) else return
  if level.name != before { history.remember(id, Made { ..level, name: before }) }
}
