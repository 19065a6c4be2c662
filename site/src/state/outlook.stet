// The advice on the board, which can look ahead to a later day. The tables and downloads, which
// someone might act on, always take today's from the desk.
import time { Date }
import ../rules/shelf_advice { advise_on }
import ./desk
import ./today

var forecast_day: Date? = none

pub live advice =
  advise_on(desk.shelved, desk.index, max(@forecast_day else today.date, today.date))

pub live is_forecast = @advice.today > today.date

pub fn look_ahead(day: Date?) { @forecast_day = day }
