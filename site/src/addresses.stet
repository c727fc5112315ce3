// The address of the form that starts a new relay from an earlier one. It has to match
// RepeatRelay's `at`, and it can't change, since browsers have filed their drafts under it.
pub fn repeat_address(relay_id: Str) -> Href { "/relays/{relay_id}/again" }

// The id of the relay that's repeated at this path, or none if it's any other screen's.
pub fn repeated_relay(path: Str) -> Text? {
  Text(try path.split('/').list().first_where(part => path == "{repeat_address(part)}"))
}

expect repeated_relay(repeat_address("a1-B_2")) == "a1-B_2"
expect repeated_relay(each("/", "/relays/new", "/relays/a1", "/relays/a1/again/more")) is none
