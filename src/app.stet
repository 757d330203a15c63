// The state of the interface, and what the user can do to it.

pub data App { typed_tags: Text = "" }

pub fn App.new() -> App { App {} }
