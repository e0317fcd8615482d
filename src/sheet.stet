// The sheet that the farmer is given, as an A4 page of SVG that's measured in millimetres.
import markup
import ./labels
import ./map
import ./patches
import ./planner { Choice }
import ./view { Panel, View }

const map_room = Panel { left: 16.0, top: 31.0, width: 182.0, height: 168.0 }

pub fn draw(choice: Choice) -> Text {
  shown = choice.plan
  view = View(shown, map_room)
  unsown = patches.unsown(shown.job, choice.heading, shown.passes)
  page: Html = """
    <svg xmlns="http://www.w3.org/2000/svg" width="210mm" height="297mm" viewBox="0 0 210 297" font-family="Helvetica, Arial, sans-serif">
    <rect width="100%" height="100%" fill="#fff"/>
    {labels.grid(view)}{map.draw(shown, view)}{labels.draw(shown, unsown.first_items(labels.letters.size), view)}</svg>

    """
  page.xml()
}
