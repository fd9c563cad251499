/* Its room is kept while it's empty, or the dialog would grow and move the walk's arrows. */
.walk-change { flex: none; min-height: 1lh; font-size: 0.875rem; font-weight: 600 }
.walk-change p { margin: 0 }

@media (width < 28rem) {
  .walk-change { min-height: 2lh }
}
