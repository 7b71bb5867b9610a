# Keep the Shaking

Passes ground motion samples at full detail around tremors and reduces quiet stretches to summaries,
for a monitoring post with a thin data link.
