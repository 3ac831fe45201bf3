// The pieces that several forms share.
import widgets/combobox
import ../dispatch
import ../rules/names

pub view ChannelField(edit channel: Text) {
  live typed = names.call_sign(@channel, [])
  live offered = dispatch.channels.filter(known => known.contains(@typed) and known != @typed)

  <div class="field">
    <label for="channel">"Radio channel"</label>
    <combobox.Combobox
      id="channel"
      placeholder="TAC 1"
      maxlength="24"
      text={@channel}
      options={@offered}
      no_options=""
      on.input={@channel = value}
      on.pick={@channel = value}
    >
      view row(known) { {known} }
    </combobox.Combobox>
  </div>
}

// Says what stops a form from being sent.
pub view Problem(text: Str?) {
  if text is some(sentence) { <p class="alert danger" role="alert">{sentence}</p> }
}
