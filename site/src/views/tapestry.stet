// The reign as one picture: each day's weather in each bay, with a thread for every promise.
import icons { Icon }
import ../game
import ../rules/calendar { Season, season_length }
import ../rules/weave { Band, Thread, weave }
import ../rules/wording { quoted }
import ./symbols { sky_icon }

const margin = 64
const day_width = 38
const lane_height = 28
const season_width = season_length * day_width
const width = margin + 4 * season_width

fn x_of(day: Int) -> Int { margin + day * day_width - day_width / 2 }

fn y_of(lane: Int) -> Int { 44 + lane * lane_height }

pub view Tapestry() {
  live cloth = weave(game.reign.ledger.promises)
  live height = y_of(@cloth.lanes) - 8

  <figure>
    <div class="frame" tabindex="0">
      <svg
        class="cloth"
        viewBox="0 0 {width} {@height}"
        role="img"
        aria-label="A tapestry of the promises that are listed below"
      >
        for season in Season.all {
          left = margin + Int(season) * season_width
          <rect class="dye-{season.name}" x={left} width={season_width} height={@height}/>
          <text class="heading" x={left + season_width / 2} y="20">{season.title}</text>
        }
        for band in @cloth.bands { <WeatherBand band={band}/> }
        for thread in @cloth.threads key thread.promise.number {
          if @cloth.trigger_of(thread) is some(trigger) { <Stitch from={trigger} to={thread}/> }
        }
        for thread in @cloth.threads key thread.promise.number { <Strand thread={thread}/> }
      </svg>
    </div>
    <figcaption class="muted">
      "Under each bay’s weather, a thread runs from the day that you gave your word to the day that it ended. "
      "It’s dotted while it waits, and a purple stitch shows where one promise set off another."
    </figcaption>
  </figure>
}

view WeatherBand(band: Band) {
  live y = y_of(band.lane)

  <g class="band-{band.bay.name}">
    <rect class="ribbon" y={@y - 13} width={width} height="26" rx="3"/>
    <text class="bay" x="8" y={@y + 5}>{band.bay.title}</text>
    for entry in game.reign.diary key entry.played.day {
      sky = entry.played.weather(band.bay).sky
      <g class="sky woven-{sky.name}">
        <Icon
          name={sky_icon(sky)}
          x={x_of(entry.played.day) - 9}
          y={@y - 9}
          width="18"
          height="18"
        />
      </g>
    }
  </g>
}

view Stitch(from: Thread, to: Thread) {
  (x, start, end) = (x_of(from.ended_on), y_of(from.lane), y_of(to.lane))

  <path class="stitch" d="M{x} {start}C{x + 34} {start} {x - 34} {end} {x} {end}"/>
  <circle class="stitch-end" cx={x} cy={end} r="5"/>
}

view Strand(thread: Thread) {
  made = x_of(thread.promise.made_on)
  bound = x_of(thread.waited_until())
  ended = x_of(thread.ended_on)
  number = thread.promise.number

  <g
    class="strand strand-{number} is-{thread.ending.name}"
    transform="translate(0 {y_of(thread.lane)})"
    data-tip="{thread.ending.title}: {quoted(thread.promise)}"
  >
    <line class="slack" x1={made} x2={bound}/>
    <line class="taut" x1={bound} x2={ended}/>
    // A broken promise has its own shape, for those who can't tell red from green.
    if thread.ending == :broken {
      <path d="M{ended} -14l14 14l-14 14l-14 -14Z"/>
    } else {
      <circle cx={ended} r="11"/>
    }
    <text x={ended} y="4">"{number}"</text>
  </g>
}
