<path class="line" d="M181 238Q198 260 219 246M319 238Q302 260 281 246"/>
