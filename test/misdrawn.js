// Finds each amount on the screen, whatever markup it's in, and says which could be misread.
(async () => {
  for (const animation of document.getAnimations()) animation.cancel()
  await new Promise(drawn => requestAnimationFrame(() => setTimeout(drawn)))

  const number = /\d{1,3}(?:[.,'’\u00a0\u202f]\d{2,3})*[.,]\d\d(?![\d.]\d)/g
  const root = document.querySelector("dialog[open]") ?? document.querySelector("main")

  function boxes(node, start, end) {
    const range = new Range()
    range.setStart(node, start)
    range.setEnd(node, end)
    return [...range.getClientRects()].filter(box => box.width > 0)
  }

  function isCutOff(element, box) {
    for (let outer = element; outer; outer = outer.parentElement) {
      const style = getComputedStyle(outer)
      if (["inline", "contents"].includes(style.display)) continue
      const room = outer.getBoundingClientRect()
      if (box.left < room.left - 0.5 || box.right > room.right + 0.5) return true
      if (style.textOverflow === "ellipsis" && outer.scrollWidth > outer.clientWidth) return true
    }
    return false
  }

  // A box is taller than its letters, so those of two lines may meet by a few pixels.
  function overlap(one, other) {
    return Math.min(one.right, other.right) - Math.max(one.left, other.left) > 0.5
      && Math.min(one.bottom, other.bottom) - Math.max(one.top, other.top) > 4
  }

  const texts = []
  for (const walk = document.createTreeWalker(root, NodeFilter.SHOW_TEXT); walk.nextNode();) {
    const node = walk.currentNode
    if (!node.parentElement.closest(".sr-only")) texts.push({ node, boxes: boxes(node, 0, node.length) })
  }

  const faults = []
  let count = 0
  for (const { node, boxes: whole } of texts.filter(text => text.boxes.length > 0)) {
    for (const { 0: amount, index } of node.data.matchAll(number)) {
      const element = node.parentElement
      const parts = boxes(node, index, index + amount.length)
      const mayWrap = element.closest(".night") && amount.length > "999.99".length
      const fault = (what) => faults.push(`${amount} in <${element.localName} class="${element.className}"> ${what}`)
      if (!mayWrap && parts.some(part => part.top > parts[0].top + 4)) fault("breaks")
      if (whole.some(box => isCutOff(element, box))) fault("is cut off")
      if (texts.some(other => other.node !== node && other.boxes.some(box => parts.some(part => overlap(part, box))))) {
        fault("overlaps other text")
      }
      count += 1
    }
  }
  return { count, faults }
})()
