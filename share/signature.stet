// Who did something, when, and why. Everyone at the plant may read this.

pub type Note = Text where it.char_count() <= 500, "Keep this to 500 characters."

// The name is as it was at the time.
pub data Signature { user_id: Text, name: Text, at: Moment, note: Note }

pub fn Signature.is_by(self, user_id: Str, now: Moment) -> Bool {
  @user_id == user_id and @at == now
}

pub proof fn a_note_has_up_to_500_characters(saved: Signature, text: Text) {
  claim saved.note.char_count() <= 500
  claim if text.char_count() <= 500 { Note.of(text) is not none }
}
