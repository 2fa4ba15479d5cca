// Keeps track of which rows of a page a reader's display has been sent.
import ./page { Line, Page }
import ./wrap { Width }

// How many of its latest lines a display can still edit.
pub type EditableRows = Int where 0 <= it <= 50

// What a display is told to do. Its lines are numbered from 1.
pub type Update =
  | line(number: Int, line: Line)
  | change(number: Int, line: Line)
  | drop(number: Int)

pub spec fn all_fit(updates: [Update], width: Width) -> Bool {
  every update in updates {
    match update {
      :line(_, line) | :change(_, line) => wrap.fits(line.text, width)
      :drop(_) => true
    }
  }
}

pub spec fn new_lines(updates: [Update]) -> [Update] {
  updates.filter(update => update is :line(_, _))
}

pub type Screen {
  pub page: Page,
  editable_rows: EditableRows,
  sent: List<Line> = [],  // What the display has for the page's first rows.
  scrolled_count: Int = 0,
}

pub fn Screen.new(width: Width, editable_rows: EditableRows) -> Screen {
  Screen { page: Page(width), editable_rows }
}

// The number of rows that are laid out but haven't been sent.
pub fn Screen.waiting_rows(self) -> Int { @page.rows.size - @sent.size }

pub fn Screen.send_next_row(edit self, edit updates: List<Update>) -> Line {
  require @waiting_rows() > 0
  claim new_lines(updates).size == new_lines(old updates).size + 1
  claim new_lines(updates).last() is some(:line(_, sent)) and sent == result
  claim if all_fit(old updates, @page.width) { all_fit(updates, @page.width) }

  @redraw(edit updates)  // A line can't be mended once it has scrolled away.
  line = @page.rows[@sent.size].line
  @sent.push(line)
  updates.push(:line(@scrolled_count + @sent.size, line))
  if @sent.size > @editable_rows {
    @page.scroll()
    _ = @sent.remove(0)
    @scrolled_count += 1
  }

  line
}

// Brings the lines that have been sent up to date with the page. It never scrolls.
pub fn Screen.redraw(edit self, edit updates: List<Update>) {
  claim @sent.size <= @page.rows.size
    and every index, line in @sent { line == @page.rows[index].line }
  claim new_lines(updates) == new_lines(old updates)
  claim if all_fit(old updates, @page.width) { all_fit(updates, @page.width) }

  while @sent.size > @page.rows.size {
    updates.push(:drop(@scrolled_count + @sent.size))
    _ = @sent.pop()
  }

  for index in 0..@sent.size {
    line = @page.rows[index].line
    if line == @sent[index] { continue }
    @sent[index] = line
    updates.push(:change(@scrolled_count + index + 1, line))
  }
}
