// The story that's open, and where the editor is in it.
import ./feed { Dispatch }
import ./paragraph { Paragraph }

pub type Page = text | wordings

pub type Reading {
  pub readonly dispatch: Frozen<Dispatch>,
  pub page: Page = :text,
  pub selected: Size = 0,
}

pub fn Reading.new(dispatch: Dispatch) -> Reading { Reading { dispatch: Frozen.of(dispatch) } }

pub fn Reading.selected_paragraph(self) -> read Paragraph? {
  @dispatch.story.paragraphs.get(@selected)
}
