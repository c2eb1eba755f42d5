import icons { Icon }
import widgets/menus { CheckboxItem, MenuItem }
import ../drawing/export { Style }
import ../sharing

pub view ShareMenu() {
  var style = Style {}

  <menus.Menu>
    view label() { <Icon name={icons.share}/>"Share" }
    <MenuItem on.click={sharing.copy_link()}>"Copy a link"</MenuItem>
    <MenuItem on.click={sharing.download_svg(@style)}>"Download as SVG"</MenuItem>
    <MenuItem on.click={sharing.copy_tikz(@style)}>"Copy as TikZ"</MenuItem>
    <hr/>
    <CheckboxItem checked={@style.is_colored} on.click={@style.is_colored = not @style.is_colored}>
      "Export the coloring"
    </CheckboxItem>
    <CheckboxItem
      checked={@style.is_annotated}
      on.click={@style.is_annotated = not @style.is_annotated}
    >
      "Export the numbers and arrow"
    </CheckboxItem>
  </menus.Menu>
}
