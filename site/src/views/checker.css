fieldset { min-width: 0; margin: 0; padding: 0; border: 0 }
legend { margin-bottom: 0.25rem; padding: 0; font-size: 0.875rem; font-weight: 400; overflow-wrap: anywhere }
q { font-weight: 650 }
.too-close { margin: 0 }
