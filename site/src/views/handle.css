.handle { padding: 0 7px; border-radius: 6px; cursor: grab; touch-action: none; user-select: none }
.handle.held { cursor: grabbing }
