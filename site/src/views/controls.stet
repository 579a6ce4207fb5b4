// Controls that the tables share.

import icons { Icon }

// Chooses a row of the yield table.
pub view NameSelect(label: Str, chosen: Text?, names: [Text], on.choose: Text) {
  <select
    aria-label={label}
    class.unchosen={chosen is none}
    value={chosen else ""}
    on.change={on.choose(value)}
  >
    if chosen is none { <option value="" disabled>"Choose…"</option> }
    for name in names.sorted() { <option value={name}>{name}</option> }
  </select>
}

pub view RemoveButton(name: Str, on.remove) {
  <button
    class="ghost icon small"
    aria-label="Remove {name}"
    data-tip="Remove"
    on.click={on.remove()}
  >
    <Icon name={icons.x}/>
  </button>
}
