// The pieces that several forms share.
import widgets/combobox
import ../dispatch
import ../rules/names

pub view ChannelField(edit channel: Text) {
  live typed = names.capitals(@channel)
  live offered =
    dispatch.spellings.channels.filter(known => known.contains(@typed) and known != @typed)

  <div class="field">
    <label for="channel">"Radio channel"</label>
    <combobox.Combobox
      id="channel"
      placeholder="Such as TAC 1"
      maxlength="24"
      text={@channel}
      options={@offered}
      no_options=""
      on.input={@channel = value}
      on.pick={@channel = value}
    >
      view row(known) { {known} }
    </combobox.Combobox>
  </div>
}

// It hands on the units just as they were typed.
pub view UnitsField(id: HtmlName, label: Str, units: [Text], on.change: List<Text>) {
  <combobox.MultiSelect
    id={id}
    aria-label={label}
    placeholder="Add a unit"
    allows_custom={true}
    options={[]}
    no_options=""
    chosen={units.map(unit => combobox.Option { value: unit, label: unit })}
    on.change={on.change(value.map(option => option.value))}
  />
}

pub fn naming_problem(name: Str, channel: Str) -> Text? {
  if names.tidy(name).is_empty() { return "Give the incident a name." }
  if names.plain(channel).is_empty() { return "Say which radio channel it's on." }
  none
}

// Says what stops a form from being sent.
pub view Problem(text: Str?) {
  if text is some(sentence) { <p class="alert danger" role="alert">{sentence}</p> }
}
