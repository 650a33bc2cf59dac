# The Hovercraft Inquiry

A web page, written in Stet. SPEC.md has the brief.
