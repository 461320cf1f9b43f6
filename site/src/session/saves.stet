// What the browser keeps, and how it's erased. other_tabs.stet has the handlers.
part of session

live saved = storage.slot("profile", Profile {}, on.outside_change: follow_keys_taken_away())

// The text has a slot of its own, so that changing it can't touch the profile, and a line's end
// doesn't have to save it again.
live saved_text = storage.slot("text", OwnText {}, on.outside_change: follow_text())

// This changes at each forgetting. A tab that slept through one couldn't tell from the other saves,
// which may have filled again.
live forgetting = storage.slot("forgetting", "", on.outside_change: follow_forgetting())

// This is `@saved.value`, in a form that a proof can follow.
pub live typist = @saved.found else Profile {}

pub live my_text = @saved_text.value
pub live has_text = not @my_text.counts.is_empty()
pub live usage = costs.usage_in(@my_text)

// The stock follows just the lesson, so that it isn't made again after every line.
live taught = @typist.lesson
pub live supply = stock.of(@taught, text: @my_text)

// Erasing takes two steps. Setting the slot empties this tab's value, which erasing the save
// wouldn't do if the browser were refusing to save. The save goes second, since setting a slot can
// itself leave a copy of a damaged one.
fn erase_profile() {
  @saved.set(Profile {})
  erase_save("profile")
}

fn erase_text() {
  @saved_text.set(OwnText {})
  erase_save("text")
}

// A slot keeps a copy of a save that it couldn't wholly read, and that may have his words or times.
fn erase_save(name: Str) {
  for key in [name, "{name}.unread", "{name}.replaced"] { _ = Storage.set(:local, key, none) }
}
