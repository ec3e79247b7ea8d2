# outline
A collapsible hierarchy, presented as a flat list of visible rows.
