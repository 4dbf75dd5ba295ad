// The Spacing and Tolerance fields, which the order form and the Rework form share.
import ../../share/stacks { Spacing, Tolerance }
import ./layout { NumberField }

// Allow changes `tolerance` and leaves `typed`, so what it gave lasts only until Spacing changes.
// These aren't one record, or Stet wouldn't put unsent typing back after Back or a reload.
pub view TargetFields(edit spacing: Spacing?, edit tolerance: Tolerance?, edit typed: Tolerance?) {
  <div class="pair">
    <NumberField
      label="Spacing"
      unit="µm"
      name="spacing"
      value={edit @spacing}
      on.input={@tolerance = @typed}
    />
    <NumberField
      label="Tolerance"
      unit="µm either way"
      name="tolerance"
      value={edit @tolerance}
      on.input={@typed = @tolerance}
    />
  </div>
}
