// A student's display, for tests. It fails the test if it's asked to do what it can't.
import unicode
import ./page { Line }
import ./screen { Update }

pub type Display {
  pub width: Int,
  editable_rows: Int,
  pub readonly lines: List<Line> = [],  // These include the lines that have scrolled away.
  pub readonly scrolled_count: Int = 0,
}

pub fn Display.new(width: Int, editable_rows: Int) -> Display { Display { width, editable_rows } }

pub fn Display.apply(edit self, update: Update) {
  match update {
    :line(number, line) => {
      expect number == @lines.size + 1
      expect unicode.display_width(line.text) <= @width
      @lines.push(line)
      @scrolled_count = max(@scrolled_count, @lines.size - @editable_rows)
    }
    :change(number, line) => {
      expect number > @scrolled_count
      expect unicode.display_width(line.text) <= @width
      @lines[number - 1] = line
    }
    :drop(number) => {
      expect number == @lines.size and number > @scrolled_count
      _ = @lines.pop()
    }
  }
}
