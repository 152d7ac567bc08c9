// A viewer's own guide.
import ./layout { Shell }

view GuideScreen() at "/" in Shell {
  <title>"My guide"</title>
  <h1>"Who's who, so far"</h1>
}
