// A section's number, color and name, as several screens list it.
import ../../share/sections { Section }
import ../../share/wording

pub view Swatch(section: Section, index: Int) {
  <span class="swatch color-{section.color.name}" class.float={section.formation is :float(_)}>
    "{index + 1}"
  </span>
}

// The children are the section's name.
pub view SectionLabel(section: Section, index: Int, children: view()) {
  <div class="section-label">
    <Swatch section={section} index={index}/>
    <div class="two-lines">
      children()
      <small>{wording.makeup(section.formation)}</small>
      if section.performance > 0 {
        <small class="performs">"Performs for {section.performance} s"</small>
      }
    </div>
  </div>
}
