// Lays the pictures out as an SVG file.
import markup
import random
import ../report { Telling }
import ./clay
import ./cutaway
import ./model { Plan }

pub fn draw(telling: Telling) -> Text {
  var rng = random.new(telling.seed)
  tale = telling.tale
  plan = Plan(edit rng, tale.mound)
  sky: cutaway.Sky = if tale.latest().position.phase is :day { :dawn } else { :dusk }
  sheet: Html = """
    <svg xmlns="http://www.w3.org/2000/svg" viewBox="0 0 {clay.width} {clay.height}"
      font-family="'Arial Rounded MT Bold', Nunito, 'DejaVu Sans', sans-serif" font-weight="bold"
      text-anchor="middle" stroke-linecap="round" stroke-linejoin="round">
    <defs>{clay.materials}<g id="model">{model.sculpt(edit rng, tale.mound, plan)}</g></defs>
    {cutaway.draw(tale, plan, tale.latest(), sky)}
    </svg>
    """
  sheet.xml()
}
