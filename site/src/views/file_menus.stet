import uploads
import widgets/menus { Menu, MenuItem }
import ../samples
import ../sketch { Sketch }
import ../state/files

fn new_seed() -> u32 { u32(Random.below(1_000_000)) }

pub view FileMenus() {
  <div class="files">
    <Menu class="primary">
      view label() { "New map" }
      <MenuItem on.click={files.start_with(samples.blank_island(new_seed()), :ridge)}>
        "A blank island"
      </MenuItem>
      <MenuItem on.click={files.start_with(Sketch { seed: new_seed(), strokes: [] }, :coast)}>
        "Open sea, to draw a coast"
      </MenuItem>
      <MenuItem on.click={files.start_with(samples.surprise(new_seed()), :ridge)}>
        "A surprise"
      </MenuItem>
      <MenuItem on.click={files.start_with(samples.example(), :ridge)}>"The example"</MenuItem>
    </Menu>
    <uploads.FileButton
      accept=".json"
      multiple={false}
      on.files={for file in value { files.open_sketch(file) }}
    >
      "Open"
    </uploads.FileButton>
    <Menu>
      view label() { "Save" }
      <MenuItem on.click={files.save_picture()}>"A picture (PNG)"</MenuItem>
      <MenuItem on.click={files.save_sketch()}>"The sketch, to open later"</MenuItem>
    </Menu>
  </div>
}
