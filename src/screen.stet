// Keeps track of which rows of a page a reader's display has been sent.
import ./page { Line, Aside, Page, Row }
import ./wrap { Width }

// How many of its latest lines a display can still edit.
pub type EditableRows = Int where 0 <= it <= 50

// What a display is told to do. Its lines are numbered from 1.
pub type Update =
  | line(number: Int, line: Line)
  | change(number: Int, line: Line)
  | drop(number: Int)

pub spec fn all_fit(updates: [Update], width: Width) -> Bool {
  every update in updates {
    match update {
      :line(_, line) | :change(_, line) => wrap.fits(line.text, width)
      :drop(_) => true
    }
  }
}

pub spec fn new_lines(updates: [Update]) -> [Update] {
  updates.filter(update => update is :line(_, _))
}

// What a display has, split into the lines that have scrolled away and those that it can edit.
spec data View { scrolled: List<Line>, editable: List<Line> }

// What a display has after these updates, or none if it couldn't do one of them.
spec fn view_after(updates: [Update], editable_rows: Int) -> View? {
  update = updates.last() else return View { scrolled: [], editable: [] }
  View { scrolled, editable } = try view_after(updates[..updates.size - 1], editable_rows)
  count = scrolled.size + editable.size
  match update {
    :line(number, line) if number == count + 1 => {
      lines = editable + [line]
      if lines.size <= editable_rows { return View { scrolled, editable: lines } }
      View { scrolled: scrolled + [lines[0]], editable: lines[1..] }
    }
    :change(number, line) if scrolled.size < number <= count => {
      View { scrolled, editable: editable.with_item_at(number - scrolled.size - 1, line) }
    }
    :drop(number) if scrolled.size < number and number == count => {
      View { scrolled, editable: editable[..editable.size - 1] }
    }
    else => none
  }
}

pub type Screen {
  pub page: Page,
  pub readonly editable_rows: EditableRows,
  sent: List<Line> = [],        // What the display has for the page's first rows.
  uneditable: List<Line> = [],  // The lines in view above those, since the display narrowed.
  scrolled_count: Int = 0,
  pub readonly history: ProofOnly<List<Update>> = proof_only([]),  // All that it has been sent.
}
  claim @sent.size <= @editable_rows

// Whether the display could do all that it was told, and each row that has scrolled off the page
// had been sent to it, and was up to date there. It can edit all of the lines in `sent`.
pub spec fn Screen.is_faithful(self) -> Bool {
  view = view_after(@history, @editable_rows) else return false
  view.scrolled.size <= @scrolled_count
    and @scrolled_count == @page.scrolled.size
    and view.scrolled + view.editable == @page.scrolled.map(row => row.line) + @sent
}

// Whether the lines that the display can edit are the page's first rows, as they now stand.
pub spec fn Screen.is_up_to_date(self) -> Bool {
  @sent.size <= @page.rows.size and every index, line in @sent { line == @page.rows[index].line }
}

pub spec fn Screen.adds(self, before: Screen, updates: [Update], old_updates: [Update]) -> Bool {
  old_updates.is_prefix_of(updates) and @history == before.history + updates[old_updates.size..]
}

pub fn Screen.new(width: Width, editable_rows: EditableRows) -> Screen {
  claim result.is_faithful() and result.is_up_to_date() and result.history == []

  Screen { page: Page(width), editable_rows }
}

// The number of rows that are laid out but haven't been sent.
pub fn Screen.waiting_rows(self) -> Int { @page.rows.size - @sent.size }

// Returns the word that has partly scrolled away, if more of it is the next thing to send.
pub fn Screen.unfinished_word(self) -> Int? { @page.unfinished_word(@sent.size) }

pub fn Screen.text_in_view(self) -> Text { (@uneditable + @sent).map(line => line.text).join(" ") }

pub fn Screen.send_next_row(edit self, edit updates: List<Update>) -> Line {
  require @waiting_rows() > 0
  proved require @is_faithful()
  claim @is_faithful() and @is_up_to_date() and @adds(old self, updates, old updates)
  claim @page.scrolled + @page.rows == old @page.scrolled + old @page.rows
  claim @page.laid_out() == (old @page).laid_out()
    and @page.first_editable >= old @page.first_editable

  claim if @editable_rows == 0 { updates.size == (old updates).size + 1 }
  claim new_lines(updates).size == new_lines(old updates).size + 1
  claim new_lines(updates).last() is some(:line(_, sent)) and sent == result
  claim if all_fit(old updates, @page.width) { all_fit(updates, @page.width) }

  @redraw(edit updates)  // A line can't be mended once it has scrolled away.
  line = @page.rows[@sent.size].line
  @sent.push(line)
  send(edit updates, edit @history, :line(@scrolled_count + @sent.size, line))
  if not @uneditable.is_empty() and @uneditable.size + @sent.size > @editable_rows {
    _ = @uneditable.remove(0)
  }

  if @sent.size > @editable_rows {
    @page.scroll()
    _ = @sent.remove(0)
    @scrolled_count += 1
  }

  line
}

// Sends nothing. A line that's now too wide can't be edited, so it's treated as having scrolled
// away, with those above it.
pub fn Screen.set_width(edit self, width: Width) {
  require shows(@sent, @page.rows)
  proved require @is_faithful()
  claim @is_faithful() and @is_up_to_date() and @history == old @history
  claim @page.width == width and page.reads_as(@page.laid_out(), (old @page).laid_out())
  claim @page.first_editable >= old @page.first_editable
  claim if every row in (old @page.rows)[..old @sent.size] { row.fits(width) } {
    @page.first_editable == old @page.first_editable and @sent == old @sent
  }

  last_too_wide = @page.rows[..@sent.size].find_last_where(row => not row.fits(width))
  for _ in 0..=(last_too_wide else -1) {
    @page.scroll()
    @uneditable.push(@sent.remove(0))
    @scrolled_count += 1
  }

  @page.set_width(width, @sent.size)
}

// Treats all the lines in view as having scrolled away, which leaves the page only what's unsent.
// allow(slow-guard): Its `require` compares at most 50 lines, which this goes through anyway.
pub fn Screen.forget_sent_lines(edit self) {
  require shows(@sent, @page.rows)
  proved require @is_faithful() and @page.are_final(@sent.size)
  claim @is_faithful() and @sent == []
  claim @page.laid_out() == (old @page).laid_out()
  claim @page.rows == (old @page.rows)[old @sent.size..]

  @page.remove_top_rows(@sent.size)
  @scrolled_count += @sent.size
  @sent.clear()
  @uneditable.clear()
}

// Returns a note to go directly below what the display has. Nothing can be sent after it.
pub fn Screen.last_note(self, kind: Aside, text: Str) -> List<Update> {
  claim all_fit(result, @page.width)

  var updates = List<Update>()
  for index, part in wrap.lines(text, @page.width) {
    updates.push(:line(@scrolled_count + @sent.size + index + 1, Line {
      voice: :aside(kind),
      text: part,
    }))
  }

  updates
}

// Brings the lines that have been sent up to date with the page. It never scrolls.
pub fn Screen.redraw(edit self, edit updates: List<Update>) {
  proved require @is_faithful()
  claim @is_faithful() and @is_up_to_date() and @adds(old self, updates, old updates)
  claim if @editable_rows == 0 { updates == old updates }
  claim @sent.size == min(old @sent.size, @page.rows.size)
  claim new_lines(updates) == new_lines(old updates)
  claim if all_fit(old updates, @page.width) { all_fit(updates, @page.width) }

  while @sent.size > @page.rows.size {
    send(edit updates, edit @history, :drop(@scrolled_count + @sent.size))
    _ = @sent.pop()
  }

  for index in 0..@sent.size {
    line = @page.rows[index].line
    if line == @sent[index] { continue }
    @sent[index] = line
    send(edit updates, edit @history, :change(@scrolled_count + index + 1, line))
  }
}

fn shows(lines: [Line], rows: [Row]) -> Bool {
  lines == rows.first_items(lines.size).map(row => row.line)
}

fn send(edit updates: List<Update>, edit history: ProofOnly<List<Update>>, take update: Update) {
  history = proof_only(history + [update])
  updates.push(update)
}
