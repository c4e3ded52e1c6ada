// A sea chart with routes on it.
import ../../share/passages { Position, Route }
import ../../share/ports { Port }
import ./chart_geometry { Point, course, frame_around, place_names }

// `homeward` routes are drawn in a second color.
pub view Chart(routes: [Route], homeward: [Route] = []) {
  live all_routes = routes + homeward
  live frame = frame_around(@all_routes)
  live ends = Port.all.filter(it => @all_routes.any(route => route.from == it or route.to == it))
  live unit = @frame.unit()

  <svg
    class="chart"
    role="img"
    aria-label="Chart: {@all_routes.map(route => route.label()).join(", ")}"
    viewBox="{@frame.left} {@frame.top} {@frame.width} {@frame.height}"
  >
    <image href="/coast.svg" x="0" y="-200" width="1200" height="900"/>
    <g stroke-width="{@unit * 0.7}" stroke-dasharray="{@unit * 1.6} {@unit * 1.5}">
      for i, route in routes key i { <path class="outbound" d={course(route)}/> }
      for i, route in homeward key i { <path class="homeward" d={course(route)}/> }
    </g>
    for harbor in @ends {
      point = Point(Position(harbor))
      <circle cx="{point.x}" cy="{point.y}" r="{@unit * 1.2}" stroke-width="{@unit * 0.6}"/>
    }
    for name in place_names(@ends, @frame) key name.text {
      <text
        x="{name.middle.x}"
        y="{name.middle.y}"
        font-size="{@unit * 3.6}"
        stroke-width="{@unit * 0.8}"
      >
        {name.text}
      </text>
    }
  </svg>
}

// A route out, and the same one home.
pub view ThereAndBack(route: Route) { <Chart routes={[route]} homeward={[route.reversed()]}/> }
