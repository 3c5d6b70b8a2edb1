import widgets/toasts

// Names what a change has taken off or put in doubt. It stays until it's dismissed.
pub fn warn_of(warning: Str, details: [Text]) {
  if details.is_empty() { return }
  toasts.show("{warning}: {details.join("; ")}.", kind: :warning, duration: 0s)
}
