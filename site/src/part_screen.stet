// A saved part, laid out to print and take to the shear.
import icons { Icon }
import locale
import router
import widgets/dialog
import ../../src/parts
import ../../src/setups
import ./cut_sheet { CutSheet }
import ./layout { Shell }
import ./legs_editor
import ./other_tooling { OtherTooling }
import ./outcomes
import ./printout { Printout }

view PartScreen(id: Text) at "/parts/{id}" in Shell {
  live part = await Server.parts.one(id)
  live listed = await Server.setups.list()
  live outcome = outcomes.of(@part.setup.summary, @part.profile.legs)

  fn copy_to(setup_id: Str) {
    legs_editor.start_from(@part.profile, @part.setup.spec.unit)
    router.push("/cut?setup={setup_id}")
  }

  <title>{@part.name}</title>
  <header>
    <hgroup>
      <h1>{@part.name}</h1>
      <p>
        "{@part.setup.spec.name()}. Saved by {@part.author} on {locale.moment_date(@part.saved_at)}."
      </p>
    </hgroup>
    if @part.may_remove {
      <button
        class="ghost"
        on.click={
          if await dialog.confirm(
            "Remove {@part.name}?",
            accept: "Remove it",
            is_destructive: true,
          ) {
            await Server.parts.remove(id)
            router.replace("/parts")
          }
        }
      >
        "Remove"
      </button>
    }
    <button class="ghost" on.click={copy_to(@part.setup.id)}>"Copy to a new part"</button>
    <button on.click={await printout.print()}><Icon name={icons.printer}/>"Print"</button>
  </header>
  <Printout name={@part.name}>
    <div class="stack">
      if @part.cut?.length != @part.length_when_saved {
        <p class="alert">
          "The setup's tests have changed since this part was saved, when its length was {@part.setup.spec.unit.show(@part.length_when_saved)}."
        </p>
      }
      <CutSheet setup={@part.setup} profile={@part.profile} outcome={@outcome}/>
      <OtherTooling
        own={@part.setup}
        listed={@listed}
        legs={@part.profile.legs}
        legs_unit={@part.setup.spec.unit}
        on.choose={copy_to(value)}
      />
    </div>
  </Printout>
}
