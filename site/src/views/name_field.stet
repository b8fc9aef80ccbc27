// A name that can be edited. On paper it's plain text, which wraps where a field would cut it off.
pub view NameField(name: Str, placeholder: Str, on.entry: Text, ...input) {
  <input
    class="title-field screen-only"
    autocomplete="off"
    placeholder={placeholder}
    value={name}
    on.input={on.entry(value)}
    ...
  />
  <span class="printed-name">
    if name.is_blank() { "{placeholder}" } else { "{name}" }
  </span>
}
