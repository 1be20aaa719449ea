// The report, ready to print or to copy into a document.
import fields
import icons { Icon }
import locale
import extra/data_table
import extra/data_table/clipboard_text
import widgets/toasts
import ../rules/analysis { Analysis }
import ../rules/report { Sheet }
import ../rules/results { Results }
import ../today
import ./curve { Chart }

action copy_to_clipboard(text: Text) {
  queue if running

  if await Clipboard.write(text) {
    toasts.show("Copied.", kind: :success)
  } else {
    toasts.show("This browser wouldn't copy it.", kind: :error)
  }
}

// The byte order mark tells a spreadsheet that accents are in UTF-8.
fn download(sheet: Sheet, site: Str) {
  Files.download(
    Files.from_bytes("{site} - {sheet.title}.csv", "text/csv", "\u{feff}{sheet.to_csv()}")
  )
}

pub view ReportPage(results: Results) {
  live title = report.title(results)

  <article class="panel report">
    <header>
      <div>
        <p class="eyebrow">"Survey effort report · {locale.date(today.date, :long)}"</p>
        <h1>{@title}</h1>
      </div>
      <button class="tools" on.click={Window.print()}><Icon name={icons.printer}/>"Print"</button>
    </header>
    <p class="summary">{report.summary(results)}</p>
    <SheetSection sheet={report.effort_and_findings(results)} site={@title} class="effort"/>
    for it in results.types {
      if results.is_combined() {
        <section class="survey" aria-label={it.name}>
          <h2>{it.name}</h2>
          <p>{report.type_summary(it)}</p>
          <CurveAndLimitations analysis={it} is_nested={true}/>
        </section>
      } else {
        <CurveAndLimitations analysis={it} is_nested={false}/>
      }
    }
    <section>
      <header>
        <h2>"Method"</h2>
        <button
          class="tools ghost small"
          aria-label="Copy the method"
          on.click={copy_to_clipboard(report.method(results))}
        >
          <Icon name={icons.copy_icon}/>
          "Copy"
        </button>
      </header>
      <p class="method">{report.method(results)}</p>
    </section>
    <SheetSection sheet={report.species_recorded(results)} site={@title} class="appendix"/>
    <SheetSection sheet={report.visits_made(results)} site={@title} class="diary"/>
  </article>
}

view CurveAndLimitations(analysis: Analysis, is_nested: Bool) {
  live limitations = report.limitations(analysis)

  <div class="halves">
    <section>
      <Subheading text="Species accumulation" is_nested={is_nested}/>
      <Chart made={analysis.site.progress} axis={:visits}/>
    </section>
    if not @limitations.is_empty() {
      <section>
        <Subheading text="Limitations" is_nested={is_nested}/>
        <ul>
          for note in @limitations { <li>{note}</li> }
        </ul>
      </section>
    }
  </div>
}

view Subheading(text: Str, is_nested: Bool) {
  if is_nested { <h3>{text}</h3> } else { <h2>{text}</h2> }
}

view SheetSection(sheet: Sheet, site: Str, ...section) {
  <section ...>
    <header>
      <h2>{sheet.title}</h2>
      <div class="tools">
        <button
          class="ghost small"
          aria-label="Copy {sheet.title}"
          on.click={copy_to_clipboard(clipboard_text.write(sheet.lines()))}
        >
          <Icon name={icons.copy_icon}/>
          "Copy"
        </button>
        <button
          class="ghost small"
          aria-label="Download {sheet.title} as CSV"
          on.click={download(sheet, site)}
        >
          <Icon name={icons.download}/>
          "CSV"
        </button>
      </div>
    </header>
    <SheetTable sheet={sheet}/>
  </section>
}

data Line { position: Int, cells: List<Text> }
Line is fields.Fields

view SheetTable(sheet: Sheet) {
  live lines = List.filled_by(sheet.rows.size, i => Line { position: i, cells: sheet.rows[i] })
  live columns = sheet.headings.map(heading => {
    data_table.column(heading.label, heading.label, numeric: heading.is_numeric, has_data: false)
  })

  live table = data_table.table(@lines, line => "{line.position}", @columns, data_table.Query {
    page_size: max(1, @lines.size),
  })

  <data_table.Table
    table={@table}
    label={sheet.title}
    cards={false}
    class="pin-first"
    empty="Nothing has been recorded yet."
  >
    view cell(line, field) {
      if sheet.headings.find_where(heading => heading.label == field) is some(position) {
        if sheet.subtotals.has(line.position) {
          <strong class="subtotal">{line.cells[position]}</strong>
        } else {
          {line.cells[position]}
        }
      }
    }
  </data_table.Table>
}
