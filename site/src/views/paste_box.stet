// The box that a docket or a cutting sheet is pasted into. It shows how each line will be read.

import ../desk
import ../drafts
import ../rules/pasting { Paper, Reading }
import ../rules/sample
import ../rules/weight { kg }

data Wording { paper: Text, one: Text, many: Text, example: Text, sample: Text }

fn wording_for(paper: Paper) -> Wording {
  match paper {
    :docket => Wording {
      paper: "docket",
      one: "piece",
      many: "pieces",
      example: "Rump lot 4471  6.42 kg",
      sample: sample.docket,
    }
    :sheet => Wording {
      paper: "cutting sheet",
      one: "tray",
      many: "trays",
      example: "Rump steak 4471  2.140\nMince 4 x 500g",
      sample: sample.sheet,
    }
  }
}

pub view PasteBox(paper: Paper, offers_sample: Bool) {
  live text = drafts.text(paper)
  live wording = wording_for(paper)
  live reading = pasting.scan(paper, @text, desk.week.yields)

  // The lines that couldn't be read stay in the box, to be corrected.
  fn add_lines() {
    found = copy @reading
    desk.change(week => pasting.add(edit week, paper, found.entries))
    drafts.set(paper, found.skipped.map(line => line.text).join("\n"))
  }

  <form class="paste" on.submit={add_lines()}>
    <label>
      "Paste the {@wording.paper}, one {@wording.one} to a line"
      <textarea
        spellcheck="false"
        placeholder={@wording.example}
        value={@text}
        on.input={drafts.set(paper, value)}
      ></textarea>
    </label>
    if not @text.is_blank() {
      <Preview paper={paper} reading={@reading}/>
      <div class="row">
        <button class="primary" disabled={@reading.entries.is_empty()}>
          "Add {@reading.entries.size.with_noun(@wording.one, @wording.many)}"
        </button>
        <button type="button" on.click={drafts.set(paper, "")}>"Clear"</button>
        <span class="figure end">
          "{kg(@reading.entries.sum(entry => entry.line.weight))} in all"
        </span>
      </div>
    } else if offers_sample {
      <div>
        <button type="button" class="link" on.click={drafts.set(paper, @wording.sample)}>
          "Use the sample {@wording.paper}"
        </button>
      </div>
    }
  </form>
}

view Preview(paper: Paper, reading: Reading) {
  <ul class="preview" aria-label="How the lines were read" tabindex="0">
    for at, line in reading.skipped key at {
      <li class="skipped"><span>{line.text}</span><span>"Left out. {line.why.reason}"</span></li>
    }
    for at, entry in reading.entries key at {
      <li class="entry">
        <span>
          "{entry.line.label} "
          if pasting.is_repeat(desk.week, paper, entry.line) {
            <span class="badge warning">"already added"</span>
          }
        </span>
        <span class="muted">{entry.row else "Unknown name, to choose later"}</span>
        <span class="figure">{kg(entry.line.weight)}</span>
      </li>
    }
  </ul>
}
