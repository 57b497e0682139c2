// What the page should say, in the places that several tests visit. It's written out, so that it
// doesn't share a slip with words.stet.

// ## Captions

pub const invitation =
  "Drag in the rock to carve. Click between two ends to join them, or on a wheel to order it."

pub const join_offer = "Join these ends, so that wheels can leave by either door."

// These are of the wheel at (22, 8), at the back of a gallery of nine places.
pub const raclette = "Raclette, ripe in 5 hours, due in 2 days, behind 8 wheels."
pub const raclette_read = "{raclette} Tap again to order."
pub const raclette_ordered = "Raclette, ripe in 5 hours, ordered, buried behind 8 wheels."

// These are shown while Fill in is on.
pub const fill_invitation = "Click a gallery to fill it in."
pub const nine_offered = "Fill in this gallery of 9 places, and move its 9 wheels."

pub fn waiting_for(wheels: Str) -> Text {
  "Waiting for room: {wheels} must be sold. Click to keep it."
}

// ## Notices

pub const first_order = "A buyer wants 3 wheels of Comté, from the very back."

pub fn making(kind: Str) -> Text { "The dairy is making 4 more wheels of {kind}." }

pub fn promising(kind: Str) -> Text {
  "The dairy will make 4 more wheels of {kind} as room allows."
}

pub const still_busy = "The dairy is still on the last batch."
pub const no_room = "The last batch is waiting for room."
