// A way to look at a chart, with columns of its own.

import ./column { Time, max_time }
import ./rules { index_at }
import ./view { ColumnCount, Width }

// With this limit, a window's width still fits in an Int when it's rounded up or doubled.
type LeastWidth = Int where 1 <= it <= max_time

// A window with no end time is live.
pub data Window { column_count: ColumnCount, least_width: LeastWidth, end_time: Time? }

// Why a window wasn't set.
pub type WindowRefusal = column_count_out_of_range | width_out_of_range | end_time_out_of_range

pub WindowRefusal is Shown {
  fn text(self) -> Text {
    match self {
      :column_count_out_of_range => "the window's column count isn't from 2 to 65536"
      :width_out_of_range => "the window's least width isn't from 1 to {max_time}"
      :end_time_out_of_range => "the window's end time is more than {max_time} away from 0"
    }
  }
}

internal fn Window.new(column_count: Int, least_width: Int, end_time: Int?) -> Window
    fails WindowRefusal {
  Window {
    column_count: ColumnCount.of(column_count) else fail :column_count_out_of_range,
    least_width: LeastWidth.of(least_width) else fail :width_out_of_range,
    end_time: if end_time is some(time) {
      Time.of(time) else fail :end_time_out_of_range
    } else {
      none
    },
  }
}

// A window's columns are made of whole columns of the chart, since no finer ones are kept.
internal fn Window.width_over(self, chart_width: Width) -> Width {
  claim result % chart_width == 0
  claim result == (index_at(@least_width - 1, chart_width) + 1) * chart_width

  @least_width.round_up(chart_width)
}
