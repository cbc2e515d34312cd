// Who did something, when, and why. Everyone at the plant may read this.

pub type Note = Text where it.char_count() <= 500, "Keep this to 500 characters."

// The name is as it was at the time.
pub data Signature { user_id: Text, name: Text, at: Moment, note: Note }
