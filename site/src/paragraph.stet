// A paragraph of the record. Its number is a link to it, and following that offers a citation.
import browser
import icons { Icon }
import locale
import router
import text_search
import time { Date }
import widgets/toasts
import ../../share/house_style
import ../../src/record { Paragraph }
import ./correction_form { CorrectButton }

pub view NumberedParagraph(
  day: Date,
  title: Text,
  paragraph: Paragraph,
  sought: Text,
  shows_time: Bool,
) {
  live number = paragraph.number
  live is_cited = router.fragment() == "p{@number}"

  <div id="p{@number}" class="paragraph" class.cited={@is_cited}>
    <Number day={day} number={@number}/>
    <Words paragraph={paragraph} sought={sought}/>
    if shows_time { <time>{locale.time(paragraph.spoken_at)}</time> }
    <Corrections paragraph={paragraph}/>
    if @is_cited {
      <div class="citation row">
        <Citation text="{title}, Official Record, {locale.date(day, :long)}, para. {@number}"/>
        <CorrectButton
          day={day}
          number={@number}
          is_spoken={house_style.is_spoken(paragraph.text)}
        />
      </div>
    }
  </div>
}

// The same on a member's page, where its number leads to the record.
pub view QuotedParagraph(day: Date, paragraph: Paragraph, sought: Text) {
  <div class="paragraph">
    <Number day={day} number={paragraph.number}/>
    <Words paragraph={paragraph} sought={sought}/>
    <Corrections paragraph={paragraph}/>
  </div>
}

view Number(day: Date, number: Int) {
  <a class="margin-number" href="/record/{day}#p{number}" aria-label="Paragraph {number}">
    "{number}"
  </a>
}

view Words(paragraph: Paragraph, sought: Text) {
  <div class="words">
    // The public isn't sent the roll, so the server has answered for it.
    match house_style.style(paragraph.text, marks_speaker: _ => paragraph.speaker_could_be_label) {
      :heading(text) => <h2><Marked text={text} sought={sought}/></h2>
      :event(text) => <p><em><Marked text={text} sought={sought}/></em></p>
      :continuation(text) => <p><Marked text={text} sought={sought}/></p>
      :speech(_, said) => <p>
        <strong>
          <MemberLink id={linked_member(paragraph, none)}>
            <Marked text={paragraph.text[..paragraph.text.size - said.size]} sought={sought}/>
          </MemberLink>
        </strong>
        <Marked text={said} sought={sought}/>
      </p>
    }
  </div>
}

view Corrections(paragraph: Paragraph) {
  for i, correction in paragraph.corrections key i {
    <p class="correction">
      <strong>"Correction, {locale.moment_date(correction.published)}: "</strong>
      {correction.note}
      if correction.spoken_by is some(name) {
        <span class="credit">
          "Spoken by "
          <MemberLink id={linked_member(paragraph, i)}>{name}</MemberLink>
        </span>
      }
    </p>
  }
}

// A speech has one link. That's in the correction that says who spoke, or else on its label.
fn linked_member(paragraph: Paragraph, correction: Size?) -> Text? {
  deciding = paragraph.corrections.find_last_where(it => it.spoken_by is not none)
  if correction == deciding { paragraph.member_id } else { none }
}

view MemberLink(id: Text?, children: view()) {
  if id is some(member_id) {
    <a class="member" href="/members/{member_id}">children()</a>
  } else {
    children()
  }
}

view Citation(text: Text) {
  fn copy_with_link() {
    if await Clipboard.write("{text}. {window.origin}{router.url}") {
      toasts.show("The citation and its link have been copied.", kind: :success)
    } else {
      toasts.show("This browser didn't allow the copy. Select the citation instead.", kind: :error)
    }
  }

  <cite>{text}</cite>
  <button class="small" on.click={await copy_with_link()}>
    <Icon name={icons.quote}/>"Copy citation"
  </button>
}

view Marked(text: Text, sought: Text) {
  live spans = text_search.find_all(text, sought)

  for i, span in @spans key i {
    {text[if i == 0 { 0 } else { @spans[i - 1].end }..span.start]}
    <mark>{text[span.start..span.end]}</mark>
  }
  {text[(@spans.last()?.end else 0)..]}
}
