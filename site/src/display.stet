// Small things that several screens show in the same way.
import locale
import /share/stages { Stage }

// Dates are the office's, wherever the reader is.
const zone = "Asia/Kathmandu"

pub fn day(at: Moment) -> Text { locale.moment_date(at, zone: zone) }

pub fn day_and_time(at: Moment) -> Text { locale.date_time(at, zone: zone) }

pub view StageBadge(stage: Stage) { <span class="badge {stage.tone}">{stage.label}</span> }
