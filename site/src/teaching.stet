// An exercise as its instructors see it.
import ../../src/authoring { Authored }
import ./diagram { Diagram }
import ./wording { between, letter }

pub view Teaching(authored: Authored) {
  live design = authored.design

  <title>{@design.title}</title>
  <header>
    <hgroup>
      <h1>{@design.title}</h1>
      <p>
        "The break is in stretch {letter(@design.broken)}, {between(@design.points, @design.broken)}."
      </p>
    </hgroup>
  </header>
  <Diagram points={@design.points} broken={@design.broken}/>
}
