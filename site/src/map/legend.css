.legend { display: flex; flex-wrap: wrap; justify-content: center; gap: 2px 14px; margin: 0; padding: 5px 12px; border-radius: 8px; background: #262b33eb; color: white; font-size: 12px; list-style: none }
li { display: flex; align-items: center; gap: 6px; margin: 0 }
li::before { content: ""; width: 16px }
.front::before { border-top: 2px solid var(--front-wheels) }
.rear::before { border-top: 2px solid var(--rear-wheels) }
.tail::before { border-top: 2px dashed var(--tail) }
.swept::before { height: 10px; background: var(--bus-yellow); opacity: 0.5 }
.blocker::before { height: 10px; border: 2px solid #ff5a54; border-radius: 3px }

@container (max-width: 500px) {
  .legend { gap: 0 8px; padding-inline: 8px; font-size: 10px }
  li { gap: 3px }
  li::before { width: 10px }
}
