import widgets/dialog

pub view Help(on.close) {
  <dialog.Dialog class="paper" aria-label="How to play" on.close={on.close()}>
    <h2 tabindex="-1" autofocus>"How to play"</h2>
    <p>
      "The dancers stand in two facing lines, with the top row nearest the band. The caller names a"
      " figure, and it moves them just as its diagram shows. You know how they started, how they"
      " finished, and a few things that they remember. Just one list of calls fits it all."
    </p>
    <dl>
      <dt>"Fill the grid"</dt>
      <dd>
        "Pick a square and then a dancer. Or use the arrow keys, type initials, and rub out with"
        " Backspace. Nobody shares a place."
      </dd>
      <dt>"Choose the calls"</dt>
      <dd>
        "Pick a dotted box, and choose a figure or cross some out. A figure may come up more than"
        " once, or never. The arrows by a chosen call carry the dancers through it, either way."
      </dd>
      <dt>"Trust the memories"</dt>
      <dd>
        "They’re all true. Dancers are opposite when they’re in the same row. They hold hands with"
        " whoever is next to them in their own line, one row up or down."
      </dd>
      <dt>"Walk it through first"</dt>
      <dd>
        "The footprints above a column begin a walk-through, forward or backward, with whoever is"
        " pencilled there. Add figures one at a time, and watch the dancers walk them. A step clashes"
        " if it goes against your card or a memory. One with no clash may still be wrong."
      </dd>
      <dt>"Test a rival to your choice"</dt>
      <dd>
        "If you’ve chosen a figure for a walk’s first call, and begin with another, that walk sets"
        " aside the dancers pencilled ahead of it, and every chosen figure. It still begins with"
        " whoever is in its own column, and Start, Finish, the memories and your crossings out still"
        " count. Any other walk takes your pencilled dancers as sure, so a wrong one can fail the true"
        " figure."
      </dd>
      <dt>"Find the dead ends"</dt>
      <dd>
        "A figure fails if it clashes, or if you’ve tried every figure that’s still open after it and"
        " they all failed. A dead end that rests on a figure you’ve chosen is only as sure as that"
        " choice, and says so. “Cross it out” strikes a first figure off the card, once it has failed"
        " even with no figure chosen for any later call. “Pencil in the walk” writes it all down."
        " Until then the card is untouched, and a walk-through isn’t saved. A hint’s “Show me” opens"
        " one for you."
      </dd>
      <dt>"Prove it, and dance it"</dt>
      <dd>
        "A call is proved when it and the lineups on both sides are right, and the memories along"
        " what you’ve worked out, or your crossings out, leave no rival to any of them. The dancers"
        " will dance any stretch that you’ve proved."
      </dd>
      <dt>"See which rivals are left"</dt>
      <dd>
        "When a call fits but isn’t proved, the caller names the figures that you’ve still to rule"
        " out, if it’s at either end of the card or next to a proved call. Work on from it, or cross"
        " them out once you’re sure, since one of them may be the true figure. His list follows your"
        " card, and he crosses nothing out for you."
      </dd>
    </dl>
    <footer><button on.click={on.close()}>"Close"</button></footer>
  </dialog.Dialog>
}
