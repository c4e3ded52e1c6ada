// A sea chart with routes on it.
import ../../share/passages { Position, Route }
import ../../share/ports { Port }
import ./chart_geometry { Point, course, frame_around }

// `homeward` routes are drawn in a second color.
pub view Chart(routes: [Route], homeward: [Route] = []) {
  live all_routes = routes + homeward
  live frame = frame_around(@all_routes)
  live ends = Port.all.filter(it => @all_routes.any(route => route.from == it or route.to == it))

  // Marks keep their size on the screen however much sea is shown.
  live unit = @frame.width / 100.0

  <svg
    class="chart"
    role="img"
    aria-label="Chart: {@all_routes.map(route => route.label()).join(", ")}"
    viewBox="{@frame.left} {@frame.top} {@frame.width} {@frame.height}"
  >
    <image href="/coast.svg" x="0" y="-200" width="1200" height="900"/>
    <g stroke-width="{@unit * 0.7}" stroke-dasharray="{@unit * 1.6} {@unit * 1.5}">
      for i, route in routes key i { <path class="outbound" d={course(route)}/> }
      for i, route in homeward key i { <path class="homeward" d={course(route)}/> }
    </g>
    for harbor in @ends {
      point = Point(Position(harbor))
      is_north = point.y <= @frame.top + @frame.height / 2.0
      label_y = point.y + @unit * (if is_north { -2.6 } else { 5.0 })
      <circle cx="{point.x}" cy="{point.y}" r="{@unit * 1.2}" stroke-width="{@unit * 0.6}"/>
      <text x="{point.x}" y="{label_y}" font-size="{@unit * 3.6}" stroke-width="{@unit * 0.8}">
        {harbor.label}
      </text>
    }
  </svg>
}

// A route out, and the same one home.
pub view ThereAndBack(route: Route) { <Chart routes={[route]} homeward={[route.reversed()]}/> }
