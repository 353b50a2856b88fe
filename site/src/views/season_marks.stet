// A patch's recent seasons at a glance, with a mark for each.
import icons { Icon }
import ../rules/history { History, Season }
import ../words

const seasons_shown = 7

pub view SeasonMarks(history: History, now: Int) {
  <span class="marks">
    for year in max(history.found_in, now - seasons_shown + 1)..=now {
      <SeasonMark year={year} season={history.season(year)} is_open={year == now}/>
    }
  </span>
}

pub view SeasonMark(year: Int, season: Season, is_open: Bool) {
  live label = "{year}: {words.season_result(season, is_open)}"

  <span
    class="mark"
    data-kind={kind(season, is_open)}
    role="img"
    aria-label={@label}
    data-tip={@label}
  >
    match season {
      :standing => <Icon name={icons.sprout}/>
      :treated(_) => <Icon name={icons.shovel}/>
      :empty => <Icon name={icons.check}/>
      :skipped => if not is_open { <Icon name={icons.minus}/> }
    }
  </span>
}

fn kind(season: Season, is_open: Bool) -> Str {
  match season {
    :standing => "standing"
    :treated(_) => "treated"
    :empty => "empty"
    :skipped => if is_open { "open" } else { "skipped" }
  }
}
