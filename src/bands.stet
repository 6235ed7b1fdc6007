// Text beside an icon, with the shorter centered on the taller.
pub data Band { top: Int, text_height: Int, icon_height: Int }

fn Band.height(self) -> Int { max(@text_height, @icon_height) }
pub fn Band.bottom(self) -> Int { @top + @height() }
pub fn Band.text_top(self) -> Int { @top + (@height() - @text_height) / 2 }
pub fn Band.icon_top(self) -> Int { @top + (@height() - @icon_height) / 2 }
