// A warning or a plan as a letter, to print and post.
import icons { Icon }
import ../../src/letters { Letter }
import ./layout { Shell }

view LetterScreen(id: Text) at "/notices/{id}/letter" in Shell {
  live letter = await Server.letters.current(id)

  <Sheet letter={@letter} id={id}/>
}

view PlanLetterScreen(id: Text) at "/notices/{id}/plan" in Shell {
  live letter = await Server.letters.current_plan(id)

  <Sheet letter={@letter} id={id}/>
}

view Sheet(letter: Letter, id: Str) {
  <title>{letter.subject}</title>
  <div class="row tools">
    <a href="/notices/{id}">"Back to the plot"</a>
    <button class="primary end" on.click={Window.print()}>
      <Icon name={icons.printer}/>"Print"
    </button>
  </div>
  <article class="card letter">
    <p class="muted">{letter.date}</p>
    <h1>{letter.subject}</h1>
    for i, paragraph in letter.paragraphs key i { <p class="written">{paragraph}</p> }
  </article>
}
