// The supplier's list, laid out as it prints.
import icons { Icon }
import extra/data_table
import widgets/toasts
import ../drawing/marks { marks }
import ../drawing/overhead/picture as overhead { OverheadPicture }
import ../drawing/picture { Picture }
import ../rules/fitting { Scene }
import ../rules/report {
  Figure, Option, Report, no_concerns, no_furniture, nothing_unchecked, place_figures, small_print,
}
import ../session
import ./open_points { OpenPoints }
import ./status { Pills }

pub view SupplierList() {
  live report = Report(session.current)

  action copy_text() {
    skip if running

    if await Clipboard.write(@report.plain_text(is_short: session.is_list_short)) {
      toasts.show("The list was copied.", kind: :success)
    } else {
      toasts.show("This browser wouldn't copy it. You can still print it.", kind: :error)
    }
  }

  <div id="desk" class="desk" tabindex="-1">
    <div class="row sheet-tools">
      <p class="muted">"Take this to the supplier, on paper or in an email."</p>
      <div class="row end">
        <label>
          <input
            type="checkbox"
            checked={session.is_list_short}
            on.change={session.set_list_short(checked)}
          />
          "Short list"
        </label>
        <button on.click={copy_text()}>
          <Icon name={icons.clipboard}/>"Copy as text"
        </button>
        <button class="primary" on.click={Window.print()}>
          <Icon name={icons.printer}/>"Print"
        </button>
      </div>
    </div>
    <Sheet report={@report}/>
  </div>
}

view Sheet(report: Report) {
  <article class="sheet">
    <header>
      <h2>{report.title}</h2>
      <p class="muted">{report.mobility}</p>
      if report.warning is some(warning) { <p class="alert warning">{warning}</p> }
    </header>
    <OpenPoints
      heading="Open concerns"
      status={:concern}
      points={report.concerns}
      if_none={no_concerns}
    />
    <OpenPoints
      heading="Unchecked"
      status={:unchecked}
      points={report.unchecked}
      if_none={nothing_unchecked}
    />
    <section class="chosen">
      <h3>"Options"</h3>
      <Options options={report.options}/>
      if report.options_remark is some(remark) { <p class="muted">{remark}</p> }
    </section>
    <section class="halves">
      <div class="body-figures"><h3>"Resident"</h3><Figures figures={report.body}/></div>
      <div class="chair-figures">
        <h3>"In this chair"</h3>
        <Drawn scene={report.scenes[0]}/>
        <Figures figures={report.in_chair}/>
      </div>
    </section>
    <Home report={report}/>
    <section class="notes" class.unwritten={report.notes.is_empty()}>
      <h3>"Notes"</h3>
      <textarea
        aria-label="Notes"
        placeholder="Anything else to raise with the supplier"
        value={session.current.notes}
        on.input={session.set_notes(value)}
      ></textarea>
      <p>{report.notes}</p>
    </section>
    <small class="muted">{small_print}</small>
  </article>
}

view Options(options: List<Option>) {
  live columns = [
    data_table.column("part", "Part", sortable: false),
    data_table.column("choice", "Choice", sortable: false),
    data_table.column("detail", "Detail", sortable: false),
  ]
  live table = data_table.table(options, option => option.part, @columns)

  <data_table.Table table={@table} label="Options"/>
}

view Home(report: Report) {
  live listing = report.listing(session.is_list_short)

  <section class="home">
    <h3>"Home"</h3>
    <div class="halves">
      for figure in report.clearances { <Figures figures={[figure]}/> }
      for scene in @listing.in_full {
        <div class="sheet-place">
          <h4>"{scene.title} " <Pills scene={scene}/></h4>
          <Drawn scene={scene}/>
          if scene.has_turn() { <OverheadPicture scene={scene}/> }
          <Figures figures={place_figures(scene)}/>
        </div>
      }
    </div>
    if @listing.gathered_line() is some(line) { <p class="gathered">{line}</p> }
    if report.places().is_empty() { <p class="muted">{no_furniture}</p> }
  </section>
}

view Drawn(scene: Scene) {
  <Picture scene={scene} marks={marks(scene.group, scene.seated)}/>
}

view Figures(figures: [Figure]) {
  <ul class="pairs">
    for figure in figures { <li>"{figure.name} " <b>{figure.amount}</b></li> }
  </ul>
}
