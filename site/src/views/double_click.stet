// A double click on anything that removes has to act once. Stet drops the second click by itself if
// the first put another control under the pointer. Where it didn't, there are two ways to stop it:
//
// - If the control would stay, but now act on something else, give it or its view a `key` that
//   changes with that. It's then a new control, and Stet does the rest. "Empty this sheet" and a
//   condition's × are like that.
// - If it's a toggle, which stays and acts on the same thing, ask `is_second_click` in its handler.
//   A new control would lose the keyboard's focus. A family's tick is like that, on both screens.
//
// Add any such control to the test of double clicks in app.tests.

// Takes an event's `click_count`, which is 0 for a key.
pub fn is_second_click(click_count: Int) -> Bool { click_count > 1 }
